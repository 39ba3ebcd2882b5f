/* The frame would otherwise take the map to be as wide as itself. */
:global(.ring-frame .zoomable-fit) { flex: none; width: fit-content; margin-inline: auto }
