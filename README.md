# Thesis deposit overlap check

An HTTP thesis repository that compares each deposit's text with its holdings.
