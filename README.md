# Lunch Tin Code Book

A lunch delivery service's register, written in Stet. SPEC.md has the brief.
