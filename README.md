# floormap

A Stet package that merges laser scans from robot runs into a floor map. SPEC.md describes it.
