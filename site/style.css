@import "stet/look";

@palette { color: #1f7a45; gray: warm }

:root {
  --font-heading: Georgia, "Times New Roman", serif;

  --turf: light-dark(#e9f3dc, #1b2b20);
  --fence: light-dark(#3d6b43, #86b58d);
  --route: light-dark(#22303a, #e6eee7);
  --lane: light-dark(#f0b62e, #c99a2c);
  --fault: light-dark(#c62f26, #ff8478);
  --caution: light-dark(#8a3fc0, #cfa0f5);
  --chosen: light-dark(#1565d8, #7db4ff);
}
