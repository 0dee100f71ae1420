# nudge

Adjusts a palette in place until every listed pair of text and background has enough contrast. It's a library for Rust, written in Stet.
