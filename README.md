# Listing Floor Area Statement

A library for Go, written in Stet, that works out a home's advertisable area.
