# coldbill

An HTTP file store that moves idle files to cheaper storage classes, and compares its bill with the cheapest one possible in hindsight.
