.join {
  all: unset;
  position: absolute;
  z-index: 3;
  display: grid;
  place-items: center;
  width: 1.7rem;
  height: 1.7rem;
  border-radius: 50%;
  background: #fbf6e8;
  box-shadow: 0 0 0 1px #1d4f8f88, 0 1px 3px #0005;
  color: #1d4f8f;
  cursor: pointer;
  translate: -50% -35%;
}

.join:hover { scale: 1.1 }
.join:focus-visible { outline: 2px solid #1d4f8f; outline-offset: 2px }
.join.joined { background: #1d4f8f; color: #fbf6e8 }
