@import "stet/look";

@palette { color: #2850b8; gray: warm }

:root {
  --paper: #fffaf0;
  --ink: #27254a;
  --faded: #6a6584;
  --glow: #ffe27a;
  --post-red: #d8382f;
  --post-blue: #2850b8;
  --font-heading: "Iowan Old Style", "Palatino Linotype", Palatino, Georgia, "Liberation Serif", serif;
}

/* Each time of day has its own sky, and its own light on the islands. */
.shift-dawn {
  --sky: linear-gradient(#9fc0ee, #e9cfe4 55%, #ffdcb8);
  --lane: #5b4f8f99; --cord: #5a4638; --window: #8fb4dd;
  --turf: #9bd373; --turf-edge: #63a653;
  --cloud: #ffffff70; --sun: #fff3cf; --sun-place: 62% auto auto 7%; --starlight: 0;
}
.shift-noon {
  --sky: linear-gradient(#68b8f2, #a9def8 60%, #e2f6fb);
  --lane: #1f558f99; --cord: #54432f; --window: #7fb8e6;
  --turf: #93d666; --turf-edge: #57a648;
  --cloud: #ffffff88; --sun: #fffbe0; --sun-place: 14% 9% auto auto; --starlight: 0;
}
.shift-dusk {
  --sky: linear-gradient(#8c7fd0, #eba0b0 55%, #ffc58a);
  --lane: #54307099; --cord: #4d3040; --window: #ffd866;
  --turf: #a9c766; --turf-edge: #6f9449;
  --cloud: #ffe3d655; --sun: #ffdf9e; --sun-place: 68% 6% auto auto; --starlight: 0.3;
}
.shift-night {
  --sky: linear-gradient(#10153a, #252c68 60%, #46468c);
  --lane: #b9c3ff88; --cord: #cfc8e6; --window: #ffd866;
  --turf: #62a878; --turf-edge: #3a7560;
  --cloud: #aab0ff18; --sun: #d5d9f5; --sun-place: 15% auto auto 6%; --starlight: 0.8;
}

/* A bridge has the same color wherever it's shown. */
.rope-0 { --hue: #d9432f; }
.rope-1 { --hue: #2470dc; }
.rope-2 { --hue: #138a5c; }
.rope-3 { --hue: #9a4fd6; }
.rope-4 { --hue: #bf6a00; }
.rope-5 { --hue: #d53a8c; }
.rope-6 { --hue: #0c8799; }

/* The cards are sized in rems, so the rules that ask whether they fit measure this in rems too. */
body { container-type: inline-size; }

/* The picture gets at least 180 by 180. If the cards don't fit around that, the page grows.
   layout.stet repeats these rules' widths, gaps and padding, and calls this first one `wide`. */
.game {
  position: relative;
  display: grid;
  grid-template:
    "heading tools tally" auto
    "stage stage stage" minmax(180px, 1fr)
    "rope rope rope" auto
    / 1fr auto 1fr;
  gap: 0.4rem;
  padding: 0.7rem;
  min-height: 100dvh;
  overflow: clip;
  background: var(--sky);
  color: var(--ink);
}

.game > hgroup { grid-area: heading; justify-self: start; }
.tools { grid-area: tools; }
.tally { grid-area: tally; justify-self: end; }
.stage { grid-area: stage; position: relative; }

.game > footer {
  display: grid;
  grid-area: rope;
  grid-template-columns: minmax(0, 1fr);
  gap: 0.2rem;
  justify-self: center;
  width: min(58rem, 100%);
  padding: 0.85rem 0.9rem 0.4rem;
}

/* This is `stacked` in layout.stet. */
@container (width <= 53.75rem) {
  .game {
    grid-template:
      "heading tally" auto
      "stage stage" minmax(180px, 1fr)
      "rope rope" auto
      "tools tools" auto
      / minmax(0, 1fr) auto;
    padding: 0.5rem;
  }
}

/* The tally's own row is part of `wrapped_rows` in layout.stet. */
@container (width < 17.5rem) {
  .game {
    grid-template:
      "heading" auto
      "tally" auto
      "stage" minmax(180px, 1fr)
      "rope" auto
      "tools" auto
      / minmax(0, 1fr);
  }

  .game > hgroup, .tally { justify-self: stretch; justify-content: space-evenly; text-align: center; }
  .game > footer { padding-inline: 0.3rem; }
}

/* A phone on its side has no height to spare, so the cards go beside the picture if there's room.
   This is `beside` in layout.stet, and 23.8rem is its two columns with their gaps and padding. */
@media (max-height: 520px) and (orientation: landscape) {
  @container (width >= calc(23.8rem + 180px)) {
    .game {
      grid-template:
        "heading tally stage" auto
        "rope rope stage" 1fr
        "tools tools stage" auto
        / 12rem 10rem minmax(0, 1fr);
      padding: 0.5rem;
    }

    .game > footer { align-self: end; }
    .stage { position: sticky; top: 0.5rem; height: calc(100dvh - 1rem); }
  }
}

.paper { z-index: 1; border-radius: 12px; background: var(--paper); box-shadow: 0 4px 16px #1b154026; }

/* At the bottom, it would cover a phone's buttons. */
.toasts { --toasts-inset: 4.6rem 0.7rem auto auto; }

/* A maker's title may be too wide for a phone, and needn't have a space in it. */
h2 { overflow-wrap: anywhere; }

dialog::backdrop { background: #1b154047; }

/* The striped edge of an airmail envelope. */
.airmail {
  background:
    repeating-linear-gradient(115deg, var(--post-red) 0 16px, #0000 16px 26px, var(--post-blue) 26px 42px, #0000 42px 52px)
      top / 100% 6px no-repeat,
    var(--paper);
}
