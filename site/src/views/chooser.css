.chooser { display: contents }
