# repetend

Finds where a fraction's digits start repeating, and how long the cycle is.

    repetend period 5/28
