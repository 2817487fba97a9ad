@import "stet/look";

@palette { color: #1f6f6b; gray: warm; buttons: ink }

:root { --flaw: #f0402a }

.rack { display: grid; grid-template-columns: repeat(6, 1fr); gap: 0.5rem; background: #333 }
