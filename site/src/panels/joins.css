.join, .button-ruler { --diameter: 1.7rem }

/* It's as wide as the picture and as high as a button, so that the code can compare the two. */
.button-ruler { position: absolute; top: 0; width: 100%; height: var(--diameter); visibility: hidden }

.join {
  all: unset;
  position: absolute;
  z-index: 3;
  display: grid;
  place-items: center;
  width: var(--diameter);
  height: var(--diameter);
  border-radius: 50%;
  background: #fbf6e8;
  box-shadow: 0 0 0 1px #1d4f8f88, 0 1px 3px #0005;
  color: #1d4f8f;
  cursor: pointer;
  translate: -50% 0;
}

.join:hover { scale: 1.1 }
.join:focus-visible { outline: 2px solid #1d4f8f; outline-offset: 2px }
.join.joined { background: #1d4f8f; color: #fbf6e8 }
