.drag-frame.held { min-height: var(--held-height); width: var(--held-width); margin-left: var(--held-left); }

/* If these were inherited, every press and release would restyle the whole page. */
@property --held-height { syntax: "*"; inherits: false; }
@property --held-width { syntax: "*"; inherits: false; }
@property --held-left { syntax: "*"; inherits: false; }

/* A browser would scroll the clock away during a drag, to keep some other part of the page still. */
html:has(.held), body:has(.held) { overflow-anchor: none; }
