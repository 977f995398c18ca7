/* Where the title, the picture and the three panels go. Every test of the window's size is here,
   and each part's own sheet has the look that these start from.

   A window has just one of three layouts:

     Corners    The picture is in the middle, and the words are in its four corners.
     Upright    The controls are below the picture, and on a phone they're in one column.
     Sideways   On a phone that's on its side, they're to the picture's left and right.

   Windows are measured in rem, so that with larger text a window gets the layout of a smaller one.
   At the usual size, 37.5rem is 600 px, 40rem is 640 px and 62.5rem is 1000 px. */

main {
  --left-panel-width: 19rem; /* The title and the clock are no wider than this. */
  --right-panel-width: 13.5rem; /* The count and the calf have this where they stand alone. */

  /* The calf's panel is built from these. Upright, the picture and the count go by them too. */
  --calf-top: 0.3rem;
  --calf-gap: 0.4rem; /* Between its buttons and its story. */
  --story-gap: 0.2rem; /* Between the story's rows. */
  --name-height: 1.6rem;
  --braid-height: 3.6rem;
  --hours-height: 1rem; /* The hours are written under the braid. */
  --closer-height: calc(var(--control-height) + 0.3rem); /* The row that Look closer has. */

  display: grid;
  min-height: 100svh;
}

main > header { grid-area: title; }
.picture { grid-area: picture; align-self: center; }
.clock-panel { grid-area: clock; align-self: end; }
.calf-panel { grid-area: calf; align-self: start; width: 100%; padding-top: var(--calf-top); }
.tally-panel { grid-area: tally; align-self: start; }

/* CORNERS is for a window that's at least 37.5rem high, and is wide in size or in shape. */
@media (height >= 37.5rem) and ((width >= 62.5rem) or (aspect-ratio >= 11 / 8)) {
  main {
    --edge: 1rem; /* How far the words keep from the window's top and bottom. */
    --side: calc(var(--right-panel-width) + 1rem); /* The least room on each side of the picture. */

    grid-template:
      "title picture tally" auto
      "title picture calf" 1fr
      "clock picture calf" auto
      / minmax(var(--side), 1fr) minmax(0, 100svh) minmax(var(--side), 1fr);

    /* This gives way, so that each side takes just under a quarter, and leaves the picture half. */
    padding-inline: clamp(0.75rem, 25vw - var(--side) - 0.25rem, 2rem);
  }

  main > header { max-width: var(--left-panel-width); padding-top: var(--edge); }
  .clock-panel { max-width: var(--left-panel-width); padding-bottom: var(--edge); }
  .tally-panel { justify-self: end; width: var(--right-panel-width); margin-top: var(--edge); }
  .calf-panel { place-self: end; width: var(--right-panel-width); padding-block: 0 var(--edge); }

  /* The calf's panel stands on the window's bottom, so here its buttons and its braid come later. */
  .calf-panel { reading-flow: normal; }
  .calf-panel .story { --middle-rows: var(--stage-row) var(--braid-row); }
  .calf-panel .of-calves { top: auto; }
  .calf-panel .row { order: 0; align-content: end; }
  .calf-panel .closer { order: -1; }

  /* A tall window has room to spare. */
  @media (height >= 47.5rem) {
    main {
      --edge: 2rem;
      --calf-gap: 0.8rem;
      --story-gap: 0.5rem;
      --name-height: 2rem;
      --braid-height: 5rem;
    }

    .calf-panel .key { gap: 0.9rem; font-size: 0.9rem; }
  }

  /* In a low one, the count and the calf's panel only just fit, one above the other. */
  @media (height < 40rem) {
    main { --edge: 0.4rem; }
    .calf-panel { font-size: 0.95rem; }
  }
}

/* UPRIGHT is for any other window of that height, and for a lower one that's under 40rem wide. */
@media (height >= 37.5rem) and (width < 62.5rem) and (aspect-ratio < 11 / 8), (width < 40rem) {
  main {
    --gutter: 1.25rem;
    --full-width: calc(100% + 2 * var(--gutter)); /* The picture may run over the gutters. */
    --calf-gap: 0.3rem;
    --closer-height: 0px; /* The calf's three buttons share one row. */

    /* The calf's panel is this tall down to the foot of the braid, not counting its buttons. */
    --down-to-braid: calc(
      var(--calf-top) + var(--calf-gap) + var(--name-height) + var(--story-gap)
        + var(--braid-height) + var(--hours-height)
    );

    /* The picture leaves this much of the window's height. The clock's panel is no taller than the
       calf's, and the buttons are taken to be a touch screen's, which are the larger. */
    --title-room: 5.75rem;
    --button-room: 2.75rem;
    --kept-in-sight: calc(var(--title-room) + var(--button-room) + var(--down-to-braid));

    grid-template:
      "title title" "picture picture" "clock calf" "tally calf" 1fr
      / minmax(0, 1fr) minmax(0, 1fr);
    column-gap: 2rem;
    padding: 0 var(--gutter) 2rem;
  }

  main > header { padding-top: 0.4rem; font-size: 0.85rem; }
  main h1 { margin-bottom: 0.2rem; font-size: 1.8rem; }

  /* It leaves more than it must where that can be spared. */
  .picture {
    justify-self: center;
    width: min(var(--full-width), max(18rem, 100svh - var(--kept-in-sight)), 70svh);
  }

  .clock-panel {
    grid-template: "time caption" / auto minmax(0, 1fr);
    align-items: center;
    gap: 0.2rem 0.5rem;
  }

  .clock-panel :is(input, .row) { grid-column: 1 / -1; }
  .clock-panel .time { font-size: 2.2rem; }
  .clock-panel :is(.caption, .room) { font-size: 0.9rem; }

  .calf-panel .row { grid-template-columns: minmax(0, 8fr) minmax(0, 7.5fr) minmax(0, 5fr); }
  .calf-panel .closer { grid-column: auto; order: 0; }

  .tally-panel { width: 100%; margin-top: 1.5rem; }

  /* In a low window, the calf's words are as small as they are in the corners. */
  @media (width >= 40rem) and (height < 40rem) {
    .calf-panel { font-size: 0.95rem; }
  }

  /* A phone has room for just one column. */
  @media (width < 37.5rem) {
    main { grid-template: "title" "picture" "clock" "calf" "tally" 1fr / minmax(0, 1fr); }
    .picture { width: min(var(--full-width), 100svh); }
  }

  /* On all but the narrowest, the count shares the calf's area. It starts below the braid, where the
     rest of the story moves to the right for it. */
  @media (22.5rem <= width < 37.5rem) {
    main {
      --story-indent: 50%;

      grid-template: "title" "picture" "clock" "calf" 1fr / minmax(0, 1fr);
    }

    .calf-panel :is(.stage, .room, .key, .milestones) { margin-left: var(--story-indent); }
    .calf-panel :is(.of-calves, .stage, .room, .milestones) { font-size: 0.9rem; }
    .calf-panel .milestones button { gap: 0.3rem; padding-inline: 0.4rem; }

    .tally-panel {
      grid-area: calf;
      width: calc(var(--story-indent) - 6%); /* It stops a little short of the story. */
      margin-top: calc(var(--control-height) + var(--down-to-braid) + var(--story-gap));
    }

    .tally-panel dl { font-size: min(1rem, 3.9vw); }
    .tally-panel div:not(.total) > dt::before { width: 1rem; margin-right: 0.35rem; }
  }

  /* On a small phone with larger text, the sentence's longest words don't fit beside the time. */
  @media (width < 15rem) {
    .clock-panel { grid-template: "time" "caption" / minmax(0, 1fr); }
  }
}

/* SIDEWAYS is for the rest, which are under 37.5rem high and at least 40rem wide. */
@media (height < 37.5rem) and (width >= 40rem) {
  main {
    --edge: 0.6rem;

    grid-template:
      "title picture calf" auto
      "clock picture calf" 1fr
      ". tally calf" auto
      / minmax(12rem, 1fr) minmax(0, 100svh) minmax(12rem, 1fr);
    column-gap: 0.5rem;
    padding: 0 0.75rem 1rem;
    font-size: 0.9rem;
  }

  /* This keeps the count below the first screen, however small the picture is. */
  main::before { content: ""; grid-area: picture; height: max(100svh, 21rem); }

  main > header { max-width: var(--left-panel-width); padding-top: var(--edge); font-size: 0.85rem; }
  main h1 { margin-bottom: 0.4rem; font-size: 1.6rem; }

  .clock-panel { gap: 0.3rem; max-width: var(--left-panel-width); padding-bottom: var(--edge); }
  .clock-panel .time { font-size: 2.2rem; }
  .clock-panel .row { grid-template-columns: minmax(0, 3fr) minmax(0, 4fr); }

  /* It may be as wide as the panels across from it. */
  .calf-panel { justify-self: end; max-width: var(--left-panel-width); padding-top: var(--edge); }

  .tally-panel { justify-self: center; width: var(--right-panel-width); margin-top: 1rem; }
}
