.shelves { position: relative; container-type: inline-size; }

.overlay {
  position: absolute;
  min-height: 0;
  padding: 0;
  border: 0;
  border-radius: 1cqw;
  background: none;
  color: #fff;
  outline-offset: -3px;
}

.night .overlay { visibility: hidden; }
.overlay:focus-visible { outline: 3px solid #fff; }
.spot { cursor: default; }
.spot.filled { cursor: grab; touch-action: none; }
.placing .spot { cursor: pointer; }

.placing .spot::before {
  content: "";
  position: absolute;
  inset: 5% 5% 22%;
  border: 1px solid #ffffff40;
  border-radius: 1cqw;
}

.warmth {
  position: absolute;
  top: 9%;
  left: 8%;
  font-size: max(8px, 1.35cqw);
  line-height: 1;
  color: #ffe9d2c0;
}

.tag {
  position: absolute;
  inset: auto 0 1.5%;
  height: 14.5%;
  display: flex;
  justify-content: center;
  gap: 0.2cqw;
  font-size: 1.4cqw;
  line-height: 1;
}

.tag > * { display: grid; place-items: center; padding: 0; font-style: normal; font-weight: 700; }
.tag b { padding: 0 0.5cqw; border-radius: 0.4cqw; }
.tag i { aspect-ratio: 1; border-radius: 50%; }

.mark {
  position: absolute;
  bottom: 21%;
  left: 50%;
  translate: -50% 0;
  padding: 0.3cqw 0.6cqw;
  border-radius: 0.4cqw;
  background: #fff3d6;
  box-shadow: 0 1px 3px #0009;
  color: #2a1f05;
  font-size: 1.4cqw;
  font-weight: 700;
  line-height: 1.1;
  white-space: nowrap;
}

.mark.astray { background: #b3261e; color: #fff; }

.verb {
  position: absolute;
  top: 42%;
  left: 8%;
  padding: 0.3cqw 0.6cqw;
  border-radius: 1cqw;
  background: #0e4a66;
  font-size: 1.3cqw;
  opacity: 0;
}

.shutter:nth-of-type(even) .verb { left: auto; right: 8%; }
.shutter:focus-visible .verb { opacity: 1; }

@media (hover: hover) {
  .shutter:hover .verb { opacity: 1; }
  .placing .spot:hover, .spot.filled:hover { background: #ffffff1c; }
}

/* On a phone, a tag has room for only the first letter of today's stage. It's one narrow strip, to
   stand apart from its neighbors. */
@media (width < 620px) {
  .tag { inset: auto 0 -2%; height: 3.1cqw; font-size: 2.2cqw; gap: 0; }
  .tag b, .tag i { width: 2.6cqw; aspect-ratio: auto; border-radius: 0; }
  .tag > :first-child { border-start-start-radius: 0.6cqw; border-end-start-radius: 0.6cqw; }
  .tag > :last-child { border-start-end-radius: 0.6cqw; border-end-end-radius: 0.6cqw; }
  .tag b { grid-template-rows: 1fr 0; padding: 0; font-size: 0; }
  .tag b::before { content: attr(data-letter); font-size: 2.2cqw; }
  .mark { display: grid; justify-items: center; padding: 1px 2px; font-size: 2.4cqw; line-height: 1; }
  .warmth { top: 3%; left: 4%; }
  .verb { display: none; }
}
