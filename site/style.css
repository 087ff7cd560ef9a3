@import "stet/look";

/* Each part is styled for a large window first. Then each smaller size has one block, with all that
   changes there. The page has the class `company` when several people are playing. */

@palette { color: #f0b35a; gray: warm }

:root {
  --font-heading: "Iowan Old Style", Palatino, "Palatino Linotype", serif;
  --radius: 10px;
  --night: #21161c;
  --panel: #30212a;
  --line: #4d3741;
  --cream: #fbecd0;
  --faded: #c9b1a4;
  --gold: #f0b35a;
}

body { background: var(--night); color: var(--cream) }

.game {
  display: grid;
  grid-template: "header header" auto "main roster" minmax(0, 1fr) / minmax(0, 1fr) 288px;
  gap: 10px 12px;
  box-sizing: border-box;
  min-height: max(100dvh, 620px);
  max-width: 1560px;
  margin-inline: auto;
  padding: 8px 12px 12px;
  background: var(--night);
  color: var(--cream);
}

.game > header { grid-area: header; display: flex; align-items: center; gap: 4px; min-height: 36px }
.game > header h1 { margin: 0 14px 0 0; font-size: 1.35rem; color: var(--gold); white-space: nowrap }
.game > header button[aria-pressed]:not(:hover) { background: none; color: inherit }
.where { margin: 0 auto 0 0; font: 1.1rem var(--font-heading); white-space: nowrap }
.where small { color: var(--faded); font-family: var(--font-sans); font-size: 0.8rem }

#take-back { height: 34px; margin-inline: 8px; border: 0; background: var(--line); color: var(--cream); touch-action: manipulation }
#take-back:hover { background: #654854 }
#take-back[aria-disabled="true"] { opacity: 0.4; cursor: default }

.game > main { grid-area: main; display: grid; grid-template: 1fr auto / minmax(0, 1fr); gap: 10px }

/* A person's name can be twice as wide as a rival's. One that's wider still than eight Ws is broken
   or cut short, so that it covers nothing. */
.company :is(.note, .news, .figures, .results h2, .buyer) { overflow-wrap: anywhere }
.company :is(.order li, .lead, .own-goods > span, .who span, .trader h2, .caption small span, .buyer) { overflow: hidden; text-overflow: ellipsis }

/* The page grows rather than let the controls take the picture's room. */
.board { position: relative; min-height: max(280px, 17.5rem); border-radius: 14px; overflow: hidden }
.board canvas { position: absolute; inset: 0; width: 100%; height: 100% }

/* The buttons that lie over the stalls */

.stalls { position: absolute; inset-block: 0; display: grid; grid-template-columns: repeat(5, minmax(0, 1fr)) }

.stalls button {
  display: flex;
  align-items: end;
  justify-content: center;
  height: 100%;
  padding: 0 1px 6px;
  border-radius: 12px;
  background: none;
  cursor: pointer;
  outline-offset: -3px;
  -webkit-tap-highlight-color: transparent;
}

.caption {
  display: grid;
  width: min(100%, 136px);
  padding: 3px 0 4px;
  border-radius: 8px;
  color: #44260f;
  line-height: 1.2;
  text-align: center;
  white-space: nowrap;
  transition: background-color 0.2s, color 0.2s;
}

.caption strong { font: 700 1rem var(--font-heading) }
.caption .completes-set { margin-inline: 2px; border-radius: 6px; background: #ffd76a; color: #44260f }
.caption small { color: inherit; font-size: 0.78rem }
.company .caption { grid-template-columns: minmax(0, 1fr); width: min(100%, 170px) }
.company .caption .buyer { padding-inline: 3px; font-size: 0.88rem }
.company .caption small { display: flex; justify-content: center; white-space: pre }
.company .caption small span { margin-left: 6px }
.stalls button:disabled { opacity: 1; cursor: default }
.stalls button[aria-pressed="false"]:enabled:hover .caption { background: rgb(255 246 230 / 0.55) }
.stalls button[aria-pressed="true"] .caption { background: var(--night); color: var(--cream) }

/* The controls, below the canvas */

/* The turn, the choice and the buttons share a row. A window that's too narrow for that switches to
   --two-rows, and makes .turn a flex box, so that it lies along the upper one. */
.controls {
  --two-rows: "turn turn turn" "choice choice moves" "news note note";
  display: grid;
  grid-template: "turn choice moves" auto "news note note" auto / auto minmax(0, 1fr) auto;
  align-content: center;
  align-items: center;
  gap: 6px 18px;
  box-sizing: border-box;
  min-height: 108px;
  padding: 8px 16px;
  border-radius: 14px;
  background: var(--panel);
}

.controls h2 { margin: 0; font: 700 1.25rem var(--font-heading) }
.turn { grid-area: turn; display: grid; flex-wrap: wrap; align-items: center; gap: 4px 10px }
.turn:has(p) { grid-column: turn / choice }
.turn p { margin: 0; color: var(--faded); font-size: 0.88rem }
.figures { display: grid; grid-template-columns: repeat(auto-fit, minmax(min(100%, 340px), 1fr)); column-gap: 18px; width: 100% }

/* With several people, the controls wear the name and the color of whoever holds them. */
.controls:has(.holder) { grid-template-columns: minmax(0, 2fr) minmax(0, 1fr) auto; box-shadow: inset 0 0 0 3px var(--cloth) }
.turn:has(.holder) { display: grid; grid-template-columns: auto minmax(0, 1fr); column-gap: 10px }
.turn:has(.holder) .order { grid-column: 1 / -1 }
.holder { justify-self: start; display: flex; align-items: center; gap: 6px; max-width: 100%; padding: 1px 12px 1px 1px; border-radius: 99px; background: var(--cloth); color: var(--ink) }
.holder strong { overflow: hidden; font: 700 1.15rem/1.3 var(--font-heading); text-overflow: ellipsis; white-space: nowrap }
.holder .portrait { flex: none; width: 26px; height: 26px }

.order { display: flex; gap: 4px; margin: 0; padding: 0; list-style: none }

.order li {
  margin: 0;
  padding: 1px 9px;
  border: 2px solid var(--cloth);
  border-radius: 99px;
  font-size: 0.8rem;
  font-weight: 600;
  transition: opacity 0.2s, background-color 0.2s;
}

.order .speaking { background: var(--cloth); color: var(--ink) }
.order .spoken { opacity: 0.45 }
.company .order { flex-wrap: wrap }
.company .order li { max-width: 10em; white-space: nowrap }

.choice { grid-area: choice; display: grid; text-align: end; color: var(--faded); white-space: nowrap }
.choice strong { font: 700 1.25rem var(--font-heading); color: var(--cream) }
.company .lead { font-size: 0.88rem }

.moves { grid-area: moves; display: flex; gap: 8px }
.moves button { height: 46px; min-width: 46px; font-size: 1.05rem; touch-action: manipulation }
.moves button:not(.primary) { border: 0; background: var(--line); color: var(--cream) }
.moves button:not(.primary):hover { background: #654854 }
.moves .primary { min-width: 104px; font-weight: 700 }
.moves [aria-disabled="true"] { opacity: 0.4; cursor: default }
.stepper { display: flex; gap: 4px }
.stepper button { padding: 0 }

.news { grid-area: news; margin: 0; font-size: 0.88rem }
.turn:has(p) ~ .news { grid-column: 1 / -1 }
.note { grid-area: note; margin: 0; color: var(--faded); font-size: 0.88rem; line-height: 1.2; text-align: end }
.note.refused { color: #ffa596 }

/* This is for phones, where the holder's own card is below the screen. */
.own-goods { display: none; grid-area: 6 / 1 / auto / -1; align-items: center; gap: 10px; padding-top: 4px; border-top: 1px solid var(--line); font-size: 0.88rem; white-space: nowrap }
.own-goods .holdings { flex: 1 }
.own-goods .holdings .lacking { opacity: 0.6 }
.company .own-goods > span { max-width: 10.5em }

/* The traders' cards */

.roster { grid-area: roster; display: flex; flex-direction: column; gap: 8px; overflow-y: auto; contain: size }

.trader {
  flex: 1;
  display: grid;
  grid-template-columns: auto minmax(0, 1fr) auto;
  align-content: space-evenly;
  align-items: center;
  gap: 3px 9px;
  padding: 4px 12px;
  border: 2px solid transparent;
  border-radius: 14px;
  background: var(--panel);
  transition: border-color 0.2s;
}

.trader.on-the-move { border-color: var(--cloth) }
.trader p, .trader h2 { margin: 0 }
.trader h2 { font: 700 1.1rem/1.2 var(--font-heading); white-space: nowrap }
.trader h2 small { color: var(--faded); font-size: 0.85rem; font-style: italic; font-weight: 400 }
.company .trader h2 { white-space: normal }
.company .trader h2 small { white-space: nowrap }
.portrait { width: 42px; height: 42px; border-radius: 50%; background: color-mix(in srgb, var(--cloth) 30%, #45323a) }
.latest { color: var(--faded); font-size: 0.8rem; line-height: 1.25 }

.fortune { display: grid; line-height: 1; text-align: end }
.fortune strong { color: var(--gold); font: 700 1.5rem/1 var(--font-heading) }
.fortune small { color: var(--faded); font-size: 0.68rem }

.purse { grid-column: 1 / -1; display: grid; grid-template-columns: 4em 1fr 5.3em; align-items: center; gap: 6px; font-size: 0.82rem; white-space: nowrap }
.purse span:last-child { color: var(--faded); text-align: end }
.gauge { height: 7px; border-radius: 4px; background: var(--line); overflow: hidden }
.gauge div { height: 100%; background: var(--cloth); transition: width 0.4s }

.good { width: 22px; height: 22px }
.holdings { grid-column: 1 / -1; display: flex; justify-content: space-between; margin: 0; padding: 0; list-style: none }
.holdings li { display: flex; align-items: center; gap: 3px; margin: 0; padding: 1px 4px; border-radius: 7px; font-weight: 700; transition: opacity 0.6s }
.holdings .lacking { opacity: 0.3; font-weight: 400 }
.holdings .matched { box-shadow: 0 0 0 1.5px var(--gold); color: var(--gold) }

.prices { display: grid; align-content: center; gap: 3px; box-sizing: border-box; margin: 0; padding: 6px 14px; font-size: 0.85rem }
.prices div { display: flex; align-items: center; justify-content: space-between; gap: 12px }
.prices dt { margin: 0; color: var(--faded); font-weight: 400 }
.prices dd { display: flex; align-items: center; margin: 0; color: var(--gold); font-weight: 700 }
.prices .good { width: 19px; height: 19px }
.prices .good:last-of-type { margin-right: 8px }

/* The standings, which are written on the sand */

.results {
  position: absolute;
  inset: 25% 0 0;
  display: grid;
  grid-template-columns: min(560px, 100% - 16px);
  place-content: center;
  gap: 14px;
  animation: uncover 0.8s 0.7s both;
}

@keyframes uncover { from { opacity: 0 } }

.results h2 { margin: 0; color: #2a1b3d; font: 700 clamp(1.5rem, 4vw, 2.5rem) / 1.1 var(--font-heading); text-align: center }
.company .results h2 { font-size: 1.9rem }
.company .results h2:where(.shared) { font-size: 1.2rem }
.results > div { margin: 0; border: 0; border-radius: 14px; background: var(--panel); box-shadow: 0 8px 24px rgb(20 10 30 / 0.3) }
.results table { font-size: 1rem }
.results :is(tr, th, td) { border-color: var(--line); background: none; color: var(--cream) }
.results :is(th, td) { padding: 7px clamp(4px, 1.6vw, 16px) }
.results th { color: var(--faded); font-size: 0.82rem }
.results td:last-child { color: var(--gold); font: 700 1.35rem var(--font-heading) }
.who { display: flex; align-items: center; gap: 10px; font: 700 1.05rem var(--font-heading); white-space: nowrap }
.who .portrait { width: 36px; height: 36px }
.company .who span { max-width: 11em }

/* The title */

.game.unbegun { grid-template: "main" minmax(0, 1fr) / minmax(0, 1fr); padding: 12px }
.unbegun > main { gap: 0 }

.title {
  position: absolute;
  inset: 41% 0 0;
  display: grid;
  align-content: center;
  justify-items: center;
  padding: 0 18px;
  color: #44260f;
  text-align: center;
}

.title h1 { margin: 0; color: #5a1f22; font-size: clamp(1.8rem, min(7vw, 9vh), 4.4rem); line-height: 1.05 }
.tagline { margin: 0.3em 0 0; font: italic clamp(0.95rem, min(2.8vh, 4.2vw), 1.4rem) var(--font-heading) }
.title ol { display: grid; grid-template-columns: repeat(3, minmax(0, 250px)); gap: 32px; margin: 4vh 0; padding: 0; list-style: none }
.title li { margin: 0; font-size: 0.95rem; line-height: 1.4; text-wrap: balance }
.title li strong { display: block; color: #5a1f22; font: 700 1.25rem/1.5 var(--font-heading) }
.title button { height: 52px; padding: 0 32px; background: #5a1f22; color: var(--cream); font-size: 1.15rem; font-weight: 700; outline-color: #5a1f22 }
.title button:hover { background: #7a2c2f }
.ways-in { display: flex; gap: 12px }
.title .choose-seats { gap: 0 10px; padding: 0 16px; border: 2px solid #5a1f22; background: none; color: #5a1f22; font-size: 1rem }
.title .choose-seats:hover { background: rgb(255 246 230 / 0.55) }
.faces, .faces span { display: flex }
.faces span + span { margin-left: -5px }
.faces .portrait { width: 30px; height: 30px }

/* This stands on the dune's edge, since a small phone has no room to spare on the sand. */
.unread { position: absolute; bottom: 100%; margin: 0 8px 4px; padding: 4px 12px; border-radius: 10px; background: var(--night); color: var(--cream); font-size: 0.9rem; line-height: 1.25; text-wrap: balance }

/* The dialogs */

dialog { border-color: var(--line); background: var(--panel); color: var(--cream) }
.help { display: block; width: min(640px, 100% - 24px); max-width: none }
.help h2 { margin: 0; font: 700 1.6rem var(--font-heading); outline: none }
.help h3 { margin: 12px 0 2px; color: var(--gold); font: 700 1.1rem var(--font-heading) }
.help p { margin: 0; font-size: 0.92rem; line-height: 1.45 }
.help p + p { margin-top: 6px }
.help .prices { max-width: 280px; padding: 8px 0 0 }
.help .shortcuts { display: grid; grid-auto-flow: column; grid-template-rows: auto auto; gap: 2px 28px; margin: 0; font-size: 0.85rem }
.help footer { display: flex; justify-content: end; margin-top: 12px }

/* The seats. Each is a rug in its trader's color. */

.seating { display: grid; gap: 16px; width: min(760px, 100% - 12px); max-width: none; max-height: calc(100dvh - 12px); padding: 20px }
.seating h2 { margin: 0; color: var(--gold); font: 700 1.6rem var(--font-heading); text-align: center }
.seating footer { display: flex; justify-content: end; gap: 10px; margin: 0; padding: 0 }
.seating footer button { height: 44px; font-size: 1rem }
.seating footer button:not(.primary) { border: 0; background: var(--line); color: var(--cream) }
.seats { display: grid; grid-template-columns: repeat(4, minmax(0, 1fr)); gap: 10px }

.seat {
  display: grid;
  grid-template-columns: minmax(0, 1fr);
  align-content: start;
  gap: 8px;
  padding: 12px 10px 4px;
  border: 2px solid var(--cloth);
  border-radius: 14px;
  background: linear-gradient(color-mix(in srgb, var(--cloth) 28%, var(--night)), var(--night) 70%);
  text-align: center;
}

.seat .portrait { justify-self: center; width: 76px; height: 76px }
.sitter { display: grid; align-items: center; min-height: 42px }
.sitter h3 { margin: 0; font: 700 1.15rem/1.1 var(--font-heading) }
.sitter small { display: block; color: var(--faded); font-size: 0.85rem; font-style: italic; font-weight: 400 }
.sitter input { width: 100%; min-width: 0; height: 36px; min-height: 0; padding: 0 4px; background: var(--cream); color: #44260f; font: 700 1rem var(--font-heading); text-align: inherit }
.roles { display: grid; gap: 4px }
.roles p { margin: 0; color: var(--faded); font-size: 0.85rem }
.roles label { position: relative; display: flex; align-items: center; justify-content: center; height: 34px; min-height: 0; margin: 0; border-radius: 8px; background: var(--panel); color: var(--cream); font-size: 0.88rem; white-space: nowrap }
.roles label:hover { background: var(--line) }
.roles label:has(:checked) { background: var(--cloth); color: var(--ink); font-weight: 700 }
.roles label:has(:focus-visible) { outline: 2px solid var(--gold); outline-offset: 1px }
.roles input { position: absolute; inset: 0; width: 100%; height: 100%; margin: 0; border-radius: 0; opacity: 0; cursor: pointer }
.fault { margin: 0; color: #ffa596; font-size: 0.8rem; line-height: 1.2 }

/* A low window with the cards at the side has no room for the prices below them. */

@media (min-width: 961px) and (max-height: 700px) {
  .roster .prices { display: none }
}

/* The controls take two rows. Beside the cards, the one row of someone alone needs a window about
   1000px wide at the usual font size. 66em is 1056px there, and grows with the browser's font. */

@media (min-width: 961px) and (max-width: 66em) {
  .controls:has(.choice) { grid-template-areas: var(--two-rows) }
  .turn:has(.order) { display: flex }
}

/* Several people's row needs about 1200px, or the widest names are cut short. So theirs take two
   rows in any window up to 1240px that isn't a phone's. */

@media (min-width: 761px) and (max-width: 1240px) and (min-height: 501px), (min-width: 961px) and (max-width: 1240px) {
  .controls:has(.holder) { grid-template-areas: var(--two-rows); grid-template-columns: minmax(0, 1fr) minmax(0, 1fr) auto }
  .turn:has(.holder) { display: flex }
}

/* A tablet or anything smaller has the cards below the market. */

@media (max-width: 960px) {
  .game { grid-template: "header" auto "main" minmax(max(100svh - 64px, 560px), auto) "roster" auto / minmax(0, 1fr); min-height: 620px }
  .game.unbegun { height: 100svh }
  .roster { display: grid; grid-template-columns: repeat(auto-fit, minmax(max(280px, 40%), 1fr)); overflow: visible; contain: none }
  .roster .prices { grid-column: 1 / -1; justify-self: center; width: 280px }
  .trader { padding-block: 8px }
}

/* The header's other buttons give up their words to make room for Take back. That keeps its own,
   since New game's icon is so like it. */

@media (max-width: 900px) {
  .company > header .wide-only { display: none }
}

/* A phone, either way up, has each part of the controls on a row of its own, and smaller words. */

@media (max-width: 760px), (max-width: 960px) and (max-height: 500px) {
  .game, .game.unbegun { gap: 6px; padding: 6px }
  .game > main { gap: 6px }
  .game > header h1 { position: absolute; clip-path: inset(50%); width: 1px; overflow: hidden }
  .where { padding-left: 6px }

  .caption strong { font-size: 0.86rem }
  .caption small { font-size: 0.7rem }
  .company .caption .buyer { max-height: 2.1em; font-size: 0.72rem; line-height: 1; white-space: normal }

  .controls {
    grid-template: "turn turn" auto "choice choice" auto "moves moves" auto "note note" auto "news news" auto / minmax(0, 1fr) 0;
    gap: 4px 0;
    min-height: 186px;
    padding: 8px 10px;
  }

  .controls:has(.holder) { grid-template-columns: minmax(0, 1fr) 0 }
  .controls h2 { font-size: 1.05rem }
  .turn { display: flex; justify-content: space-between; column-gap: 4px }
  .turn:has(p) { grid-column: 1 / -1 }
  .company .figures p { font-size: 0.78rem; line-height: 1.3 }
  .holder { justify-self: end; padding-right: 8px }
  .holder strong { font-size: 1rem }
  .holder .portrait { width: 20px; height: 20px }
  .order { gap: 3px }
  .order li { padding: 0 6px; font-size: 0.75rem }
  .choice { display: flex; align-items: baseline; justify-content: space-between; font-size: 0.9rem }
  .choice strong { font-size: 1.05rem }
  .company .lead { font-size: 0.8rem }
  .moves .primary { flex: 1 }
  .note { min-height: 2.6em; font-size: 0.78rem; line-height: 1.3; text-align: start }
  .news { font-size: 0.82rem; line-height: 1.3 }
  .company .own-goods { gap: 0 2px; font-size: 0.78rem }
  .company .own-goods .holdings li { gap: 1px; padding-inline: 2px }

  .company .results h2 { font-size: 1.2rem }
  .company .results :is(th, td) { padding: 2px 4px }
  .company .results th { font-size: 0.7rem }
  .who { gap: 6px; font-size: 0.95rem }
  .who .portrait { width: 28px; height: 28px }
  .company .who span { max-width: 9.2em; font-size: 0.8rem }

  .title button { height: 44px }
  .title ol { grid-template-columns: minmax(0, 340px); gap: 1vh; margin: 2vh 0 }
  .title li { font-size: 0.85rem; line-height: 1.3 }
  .title li strong { font-size: 1.05rem }
}

/* A phone on its side has the header and the controls beside the canvas, and the cards below. */

@media (min-width: 640px) and (max-width: 960px) and (max-height: 500px) {
  .game {
    grid-template: "main header" 36px "main controls" minmax(calc(100svh - 54px), auto) "roster roster" auto / minmax(0, 1fr) clamp(256px, 34vw, 300px);
    min-height: 360px;
  }

  .game > main { display: contents }
  .board { grid-area: main }
  .game .wide-only { display: none }
  .stalls button { padding-bottom: 2px }

  .game > header { gap: 0 }
  .company > header .ghost { min-width: 32px; padding-inline: 0 }
  .where { padding: 0; font-size: 0.9rem }
  .company .where { line-height: 1.1 }
  .company .where small { display: block }
  #take-back { flex: 0 1 auto; margin-inline: 4px; padding-inline: 6px; font-size: 0.78rem; line-height: 1; white-space: normal }
  #take-back svg { display: none }

  /* The note takes the spare room, so that Bid stays put however long that is. */
  .controls { grid-area: controls; grid-template-rows: auto auto auto 1fr auto auto; align-items: start }
  .company .controls { row-gap: 2px; padding: 6px 8px }
  .turn { display: grid }
  .turn:has(.holder) { gap: 2px 6px }
  .holder { padding: 0 8px }
  .holder strong { font-size: 0.95rem }
  .holder .portrait { display: none }
  .company .order { gap: 2px }
  .moves { gap: 4px; margin-block: 2px }
  .moves button { min-width: 42px; padding-inline: 8px }
  .moves .primary { min-width: 0 }
  .own-goods { display: flex; gap: 2px; font-size: 0.78rem }
  .own-goods .holdings li { gap: 1px; padding-inline: 2px }
  .company .own-goods { flex-wrap: wrap }
  .company :is(.order li, .lead, .turn p, .note, .news, .own-goods) { font-size: 0.72rem; line-height: 1.2 }

  .results { top: 21%; gap: 6px }
  .results h2 { font-size: 1.3rem }
  .company .results h2 { font-size: 1rem }
  .results :is(th, td) { padding: 2px 5px }

  .title ol { grid-template-columns: repeat(3, minmax(0, 250px)); gap: 12px }
}

/* A tall upright phone shows the holder's goods in the controls. */

@media (max-width: 760px) and (min-height: 700px) {
  .controls { min-height: 219px }
  .own-goods { display: flex }
}

/* The seats are packed closer in a narrow window or a low one. */

@media (max-width: 560px), (max-height: 500px) {
  .seating { padding: 8px 10px 10px }
  .seating, .seats { gap: 6px }
  .seating h2 { font-size: 1.2rem }
  .seat { gap: 4px; padding: 6px 6px 2px }
  .seat .portrait { width: 44px; height: 44px }
  .sitter { min-height: 36px }
}

/* An upright phone */

@media (max-width: 560px) {
  /* The title's two buttons fit side by side. */
  .title button { padding: 0 14px; font-size: 1.05rem }
  .title .choose-seats { flex-direction: column-reverse; padding: 0 10px; font-size: 0.8rem; line-height: 1.1 }
  .faces .portrait { width: 22px; height: 22px }

  /* The help fills the screen. */
  .help { width: calc(100% - 12px); max-height: calc(100dvh - 12px); padding: 10px 14px }
  .help :is(h3, footer) { margin-top: 6px }
  .help p { font-size: 0.84rem; line-height: 1.26 }

  /* Each seat has a row. */
  .seats { grid-template-columns: minmax(0, 1fr) }
  .seat { grid-template-columns: auto minmax(0, 1fr); column-gap: 10px; text-align: start }
  .sitter input { padding-inline: 10px }
  .roles, .fault { grid-column: 1 / -1 }
  .roles { grid-auto-flow: column; grid-auto-columns: 1fr }
}

/* The narrowest phones squeeze the header, the standings and the title, in three steps. */

@media (max-width: 440px) {
  .company > header { gap: 0 }
  .company .where { line-height: 1.1 }
  .company .where small { display: block }
  #take-back { margin-inline: 4px; padding-inline: 8px }
}

@media (max-width: 380px) {
  .company .where { font-size: 0.9rem }
  #take-back { padding-inline: 6px; font-size: 0.78rem }
  #take-back svg { display: none }

  .company .results h2 { font-size: 1rem }
  .company .who .portrait { display: none }
  .company .who span { font-size: 0.72rem }
}

@media (max-width: 350px) {
  .who .portrait { display: none }
  .title { padding: 0 8px }
  .title h1 { font-size: 1.55rem }
}
