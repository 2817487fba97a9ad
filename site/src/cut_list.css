/* The table's own columns are all 120 pixels wide, which is too much for a tablet. These take what
   their figures need, and the names wrap in the rest. Up to 48rem, the rows are cards. */
div :global(table) { table-layout: auto; width: 100%; min-width: 0 }
div :global(td.wrap) { min-width: 0; overflow-wrap: anywhere }
div :global(td:not(.wrap)) { white-space: nowrap }

@media screen and (48rem < width < 64rem) {
  div :global(:is(th, td):not(:first-child)) { padding-inline-start: 0.125rem }
}
