@import "stet/look";

@palette { color: #4a6b1f; gray: warm }

:root { --radius: 8px }

.entrance { padding-block-start: 12vh }
.entrance > hgroup { display: grid; justify-items: center; gap: 0.25rem; text-align: center }
.entrance > hgroup strong { font-size: 1.75rem; color: var(--foreground) }
.entrance h1 { font-size: 1.25rem }
.entrance > hgroup svg { width: 2.75rem; height: 2.75rem; color: var(--primary-text) }
.fields { display: grid; grid-auto-flow: column; grid-auto-columns: minmax(0, 1fr); gap: 0.75rem; align-items: start }
.columns { --column-width: 17rem }
.columns > section > header { min-height: 1.75rem }
.gaps ul { margin-block: 0.25rem 0 }
td dialog { text-align: start; white-space: normal }
.welcome { width: 100%; max-width: 34rem; margin: 10vh auto 0 }
.terms-picker { display: flex; flex-wrap: wrap; align-items: center; gap: 0.5rem; min-width: 0; color: var(--muted-foreground); white-space: nowrap }
.terms-picker .term { display: flex; align-items: center; gap: 0.5rem; min-width: 0 }
.terms-picker select { width: auto; min-width: 0; max-width: 16rem; font-weight: 600; color: var(--foreground) }
.account-link { flex-wrap: nowrap; color: inherit; text-decoration: none }

/* A name may be 100 letters with no space. It wraps or is shortened, and a price only ever wraps. */
.account-link .wide-only { max-width: min(16rem, 12vw); overflow: hidden; text-overflow: ellipsis; white-space: nowrap }
.trader .badge, .list .number, .month-tabs b, .posted, .posted + small, .cost, .place, .month-summary span { white-space: normal }
.list > li > div { min-width: 5rem }
.list .number { flex: 0 1 auto; text-align: end }
.place { min-width: 5.5rem }

/* Where a word may break. It's inherited, so nothing else in this file has to set it.
   That's everywhere but in a table, which would squeeze any column that can break a word. There it's
   only the names and prices, a row's dialogs, and the cells whose columns have fixed widths. */
table { overflow-wrap: normal }
body, .posted, .posted + small, .cost, .place, .month-summary span, td dialog, .book-side :is(th, td) { overflow-wrap: anywhere }

@media (max-width: 40rem) {
  .month-list :is(th, td) { overflow-wrap: anywhere }
}

.sign-in { width: 100%; max-width: 24rem; margin-inline: auto }
.signed-out { visibility: hidden }
.sign-in-again { width: 26rem; border: 0; background: none; box-shadow: none }
.sign-in-again[open] { display: grid; gap: 1rem }
.sign-in-again > .row { order: -1 }
.sign-in-again::backdrop { background: var(--background) }

/* Each month's premium or freight cost, on Rates. */
.month-summary { display: flex; flex-wrap: wrap; align-items: baseline; gap: 0.125rem 1rem; color: var(--muted-foreground) }
.month-summary b { color: var(--foreground); font-variant-numeric: tabular-nums }
dialog.months { width: 32rem }
dialog.months form p { margin-bottom: 0 }
.month-list { max-height: max(10rem, 100dvh - 25rem); overflow-y: auto }
.month-fields { display: grid; gap: 0.375rem; padding: 0.5rem 0.25rem; border-top: 1px solid var(--border) }
.month-fields label { display: grid; grid-template-columns: 7.5rem minmax(0, 1fr); gap: 0.25rem; align-items: center }
.month-fields input { grid-column: auto; scroll-margin-bottom: 6.5rem }
.month-fields .field-error { grid-column: 1 / -1; order: 1 }
.premium-entry { display: grid; grid-template-columns: minmax(0, 3fr) minmax(0, 1fr); column-gap: 0.5rem; align-items: center }
.cost-fields { display: grid; grid-template-columns: minmax(0, 1fr) 5rem 6rem; gap: 0.375rem; align-items: end }
.their-cost { margin-block: 0.375rem 0; padding: 0.25rem 0.5rem; border-radius: var(--radius); background: var(--warning-soft) }
.outcome { text-align: end; color: var(--muted-foreground); font-variant-numeric: tabular-nums }
.outcome b { color: var(--foreground) }

/* The board. Bids are green and offers are rust, wherever they show. */
.bid { --side: light-dark(#1d6b3c, #7fd39b) }
.offer { --side: light-dark(#a8431a, #f2a37c) }

button.primary:is(.bid, .offer), .ticket button.primary { border-color: var(--side); background: var(--side); color: var(--background) }
button.primary:is(.bid, .offer):hover, .ticket button.primary:hover { filter: brightness(1.1) }
dialog.ticket { width: 34rem }
.ticket h2 { color: var(--side) }
.preview { display: grid; align-content: center; gap: 0.375rem; min-height: 5.75rem }
.preview > p { text-align: center }
.expiry, .expiry .row { --gap: 0.375rem }

.ticker, .month-rates { display: flex; flex-wrap: wrap; column-gap: 1rem; font-size: 0.8125rem }
.ticker b { color: var(--foreground) }

.month-tabs { display: flex; gap: 0.5rem; overflow-x: auto; padding: 2px; border: 0; box-shadow: none }
.month-tabs [role=tab] {
  display: grid; flex: 0 0 auto; grid-template-columns: 1fr; gap: 0.125rem; min-width: 9.5rem; max-width: 100%; height: auto; margin: 0;
  padding: 0.625rem 0.75rem; border: 1px solid var(--border); border-radius: var(--radius);
  box-shadow: none; text-align: start; color: var(--foreground);
}
.month-tabs [role=tab][aria-selected=true] { border-color: var(--primary); background: var(--selected) }
.month-tabs :is(.bid, .offer) { display: flex; white-space: nowrap; justify-content: space-between; gap: 0.75rem; font-size: 0.8125rem; font-weight: 400; color: var(--muted-foreground) }
.month-tabs b { text-align: end; color: var(--side); font-variant-numeric: tabular-nums }

.books { --gap: 1.75rem }
.book { display: grid; grid-template-columns: repeat(2, minmax(0, 1fr)); gap: 0.625rem 1rem; align-items: start }
.book > :not(.book-side) { grid-column: 1 / -1 }
.book-side { overflow: hidden; border: 1px solid var(--border); border-radius: var(--radius); background: var(--card) }
.empty-side { display: grid; place-items: center; align-self: stretch; margin: 0; padding: 0.75rem; border: 1px dashed var(--border); border-radius: var(--radius); color: var(--muted-foreground) }
.book-side > div { margin: 0; padding: 0 }
.book-side > div + div { padding: 0.5rem 0.75rem }
.book-side tr:last-child td { border-bottom: 0 }
.book-side table { table-layout: fixed; font-variant-numeric: tabular-nums }
.book-side th { background: color-mix(in oklab, var(--side) 9%, var(--background)) }
.book-side th:first-child { width: 40%; color: var(--side) }
.book-side :is(th, td) { padding-inline: 0.75rem 0.25rem; white-space: normal }
.author-buttons { justify-content: end }
.what b { color: var(--side) }
:is(.book-side, .my-posts) small { display: block; color: var(--muted-foreground) }
.book-side small.not-compared { margin-block: 0.125rem; padding-inline-start: 0.375rem; border-inline-start: 2px dotted var(--muted-foreground); color: inherit }
strong.price { font-size: 1.125rem; color: var(--side) }

/* Gold is kept for bids and offers that meet. */
.flag {
  display: inline-flex; align-items: center; gap: 0.25rem; margin-inline-start: 0.5rem; padding: 0 0.4375rem;
  border-radius: 1rem; background: #f2c230; color: #2e2300; font-size: 0.75rem; font-weight: 600; line-height: 1.125rem;
  white-space: nowrap; vertical-align: text-bottom;
}
.flag svg { width: 0.75rem; height: 0.75rem; color: inherit }
.book-side tr:has(.flag) { --row-background: color-mix(in oklab, var(--warning-soft) 55%, var(--card)) }
.pairs { display: grid; grid-template-columns: repeat(auto-fill, minmax(min(22rem, 100%), 1fr)); gap: 0.625rem; margin: 0; padding: 0; list-style: none }
.pair {
  display: grid; gap: 0.125rem; height: 100%; padding: 0.625rem 0.75rem; border: 1px solid color-mix(in oklab, #f2c230 70%, var(--border));
  border-radius: var(--radius); background: var(--warning-soft); color: inherit; text-decoration: none;
}
.pair.unmet { border-color: var(--border); background: none }
a.pair:hover { border-color: var(--input) }
.pair a { color: inherit; text-decoration: none }
.pair a:hover { text-decoration: underline }
div.pair > strong { margin-bottom: 0.25rem; font-size: 1.375rem }
.pair strong { display: flex; align-items: center; gap: 0.375rem }
.party { display: grid; grid-template-columns: 2.75rem minmax(0, 1fr) }
.party b { color: var(--side) }
.party small { color: var(--muted-foreground) }

/* A page that's out of date greys its prices. */
.out-of-date :is(.bid, .offer) { --side: var(--muted-foreground) }
.out-of-date .book-side td { color: var(--muted-foreground) }
.out-of-date-notice { font-weight: 600 }
main > .out-of-date-notice { position: sticky; top: 3.5rem; z-index: 3 }

/* It also hides any toast that says "meets". This kind is `meets_kind`, in alerts.stet. */
.hides-meets .toast[data-kind=info] { display: none }

/* The sheets that slide over the board. */
dialog.board-sheet { width: 32rem; max-width: 100vw }
.board-sheet h3 { margin-top: 0.5rem }
.headline p { color: var(--muted-foreground) }
.headline strong { display: block; font-size: 2rem; line-height: 1.2; color: var(--side) }
.counter { display: grid; justify-items: start; gap: 0.375rem }
.facts { display: grid; grid-template-columns: 6rem minmax(0, 1fr); gap: 0.375rem 1rem; align-items: baseline }
.facts dt { color: var(--muted-foreground) }
.facts dd { margin: 0 }

.working { padding: 0 1rem 0.5rem; border: 1px solid var(--border); border-radius: var(--radius); background: var(--background) }
.working h4 { margin: 0.875rem 0 0.125rem; font-size: 0.8125rem; color: var(--primary-text) }
.line { display: flex; justify-content: space-between; align-items: baseline; gap: 1rem; margin: 0; padding-block: 0.25rem; font-variant-numeric: tabular-nums }
.line small { font-weight: 400; display: inline-block; color: var(--muted-foreground) }
.line b { flex: none; max-width: 65%; font-weight: 400; text-align: end }
.source { margin: -0.25rem 0 0.25rem; font-size: 0.8125rem; font-weight: 400; color: var(--muted-foreground) }
.answer { margin-top: 0.5rem; padding-top: 0.375rem; border-top: 3px double var(--input) }
.answer, .answer b { font-weight: 600 }

@media (max-width: 60rem) {
  .book { grid-template-columns: minmax(0, 1fr) }
}

@media (max-width: 40rem) {
  .month-list table { font-size: 0.8125rem }
  .month-list tr { display: grid; grid-template-columns: 6.5rem minmax(0, 1fr); padding-block: 0.375rem; border-bottom: 1px solid var(--border) }
  .month-list :is(th, td) { height: auto; padding: 0 0.25rem; border: 0; box-shadow: none; white-space: normal }
  .month-list :is(th, td):last-child { grid-area: 2 / 1; color: var(--muted-foreground) }
  .month-fields { row-gap: 0.875rem }
  .month-fields label { grid-column: 1 / -1; grid-template-columns: 7rem minmax(0, 1fr) }
  .month-fields .outcome { grid-column: 1 / -1 }
  .cost-fields { grid-template-columns: 6.875rem minmax(0, 1fr) }
  .board-header > * { flex: 1 1 100% }
  .terms-picker .term:last-child, .terms-picker .term select { flex: 1 1 auto; max-width: 100% }
  .post-buttons button { flex: 1 }
  .month-tabs [role=tab] { max-width: calc(100% - 7.5rem) }
  .month-tabs [role=tab]:first-child { min-width: 0; max-width: 7rem }
  .book-side table { font-size: 0.8125rem }
  .book-side th:first-child { width: 36% }
  .book-side :is(th, td) { padding-inline: 0.5rem 0.125rem }
  .book-side td .flag { margin-inline-start: 0 }
  .book-side .row-link { display: block }
  strong.price { font-size: 1rem }
  .fields { grid-auto-flow: row; grid-template-columns: repeat(2, minmax(0, 1fr)) }
  .fields > :first-child:nth-last-child(3) { grid-column: 1 / -1 }
}
