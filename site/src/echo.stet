// The second press of a double click, where the first has opened or closed a dialog.
