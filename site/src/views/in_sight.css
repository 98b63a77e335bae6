.prop { display: none; position: absolute; left: 0; width: 1px; height: 100%; pointer-events: none; overflow-anchor: none }

/* Keep this query the same as the one in in_sight.stet. */
@media (min-width: 1021px) and (min-height: 620px) {
  .prop { display: block }
}
