# Holdup Along The Line

Charts liquid holdup along a pipeline against distance and time, with pig paths drawn over it.
