@import "stet/look";

@palette { color: #1f6f78; gray: warm }

:root {
  --radius: 10px;
  --font-heading: "Iowan Old Style", "Palatino Linotype", Palatino, Georgia, "Liberation Serif", serif;
}

/* A place's color, a darker one that can be read on white, and how its roof leans when it's lifted. */
.place-lawn { --place: #8d8577; --place-ink: #5f584c }
.place-rose { --place: #e0556b; --place-ink: #b52c47; --tilt: -5deg }
.place-sun { --place: #f0ae2b; --place-ink: #946000; --tilt: 4deg }
.place-fern { --place: #35a07c; --place-ink: #19724f; --tilt: -3deg }
.place-moon { --place: #6a79dd; --place-ink: #4450b5; --tilt: 5deg }

.stage { height: 600px }
