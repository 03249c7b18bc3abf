# findingaid

A Stet package that packs a component's place in a finding aid (collection, series, subseries, box
and folder) into one 128-bit key, which sorts as a plain number.
