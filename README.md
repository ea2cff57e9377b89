# lotbag
A keyed bag of whole quantities that remembers which lot each unit came from.
