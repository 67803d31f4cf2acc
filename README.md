# Desktop migration wave drafts

A TCP server that works out which office computers can migrate together, and packs them into weekly waves.
