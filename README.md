# Huge files with holes

An HTTP store for files that are mostly empty, as SPEC.md describes.
