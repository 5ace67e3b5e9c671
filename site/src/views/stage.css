.stage { position: relative }

/* These match the widths of the bed and the pads in draw/scenery.stet. */
.pads {
  position: absolute;
  inset: 52% 0 2% calc(100% * 150 / 840);
  display: grid;
  grid-template-columns: repeat(3, 1fr);
}

.pad { position: relative; margin-inline: 3% }

.spot {
  position: absolute;
  inset: 0;
  display: grid;
  place-items: start center;
  width: 100%;
  padding: 0.4rem 0;
  border: 2px dashed transparent;
  border-radius: 14px;
  background: none;
  cursor: grab;
  opacity: 1;
}

.spot:hover:enabled { border-color: rgb(255 255 255 / 0.35) }
.spot:disabled { place-items: center; border-color: rgb(255 255 255 / 0.25); cursor: default }

.spot span {
  padding: 0.15rem 0.7rem;
  border-radius: 1rem;
  background: var(--amber);
  color: #2a1a00;
  font-size: clamp(0.65rem, 2vw, 0.85rem);
  font-weight: 600;
}

.spot .hint { background: rgb(11 16 32 / 0.65); color: white }
.inviting .spot, .inviting .spot:hover:enabled { border-color: var(--amber); cursor: pointer }
.inviting .spot:hover { background: rgb(255 178 77 / 0.16) }

.remove {
  position: absolute;
  right: 0;
  bottom: 0;
  display: grid;
  place-items: center;
  width: 1.6rem;
  height: 1.6rem;
  min-height: 0;
  padding: 0;
  border-radius: 50%;
  background: rgb(40 24 8 / 0.6);
  color: white;
}

.remove:hover { background: rgb(40 24 8 / 0.9) }

@media (max-width: 40rem) {
  .pads { top: 48% }
}
