/* app.css shows it in the windows where play scrolls the page. */
.prop { display: none; position: absolute; left: 0; width: 1px; height: 100%; pointer-events: none; overflow-anchor: none }
