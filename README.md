# Gold on the Wind

A game for the browser, written in Stet. SPEC.md describes it.
