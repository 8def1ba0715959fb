# Folded Booklet Page Order

Arranges the pages of a funeral service booklet on sheets that are nested and folded.
