# slotpack

Packs the values that one drawing stage passes to the next into four-part slots.
