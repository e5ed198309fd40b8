/* With a second finger down, a touch here is a tap, and not half of a pinch. */
button { touch-action: pan-x pan-y }
