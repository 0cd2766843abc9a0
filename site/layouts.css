/*
The layouts. Browsers can't yet give a media query a name, so each style sheet repeats the condition
and puts the layout's name in front of it. test/layout_names.py holds them all to this list.

A screen can have several of these, and where two disagree, the later one wins. Every sheet keeps
them in this order, below the rules that are for every screen. A scaled display has sizes between
whole pixels, so two layouts have to meet at one length, as < and >=.

laptop: (orientation: landscape) and (width >= 781px) and (height >= 550px)
  The benches are side by side, with the gate between them and the mat below.

stacked: (orientation: portrait), (width < 781px), (height < 550px)
  Every screen that isn't a laptop. The gate and the two benches are one above another, and the news
  shows one piece at a time.

narrow: (orientation: portrait), (width < 781px)
  A stacked screen that's upright or has little width, such as 390 by 800. The first screen and the
  closing picture go by this, since a lack of height does them no harm.

small: (width < 781px), (height < 550px)
  A stacked screen, unless it's only stacked for being upright, as a tablet is. The help has tabs.
  That's decided in code, so src/layouts.stet has this condition too.

short: (width < 781px) and (height < 780px), (height < 550px)
  A small screen with little height, where the drawings give way to the words. Each of these has
  just one of the next two layouts as well.

stoveless: (width < 781px) and (height >= 550px) and (height < 780px),
    (width < 630px) and (height < 550px)
  A short screen that has no room for the burners, such as 360 by 640.

sideways: (width >= 630px) and (height < 550px)
  A short screen that's wide enough for the mat to go beside the courtyard, such as 844 by 390.

cards: (max-width: 640px)
  The list of who's to come may be cards in place of a table. Nothing else goes by this.
*/

/* Each layout is drawn on so many rem, and its font size makes those fit the window. */

/* A laptop has 80 by 50 rem. */
:root { font-size: clamp(11px, min(1.25vw, 2vh), 24px) }

.game { display: flex; flex-direction: column; min-height: 100dvh; user-select: none }

/* 30 by 68 rem. */
@media /* narrow */ (orientation: portrait), (width < 781px) {
  :root { font-size: clamp(10.5px, min(3.33vw, 1.47svh), 24px) }
}

/* 30 by 53 rem. */
@media /* short */ (width < 781px) and (height < 780px), (height < 550px) {
  :root:has(.game) { font-size: clamp(10.5px, min(3.334vw, 1.875svh), 24px) }
}

/* 60 by 32 rem. */
@media /* sideways */ (width >= 630px) and (height < 550px) {
  :root:has(.game) { font-size: clamp(10.5px, min(1.66vw, 3.125svh), 24px) }
  .game { display: grid; grid-template: "courtyard bar" "courtyard mat" 1fr / 1fr 30rem }
}
