@import "stet/look";

@palette { color: #79aee6 }

body {
  background: #06142b;
}

main {
  display: grid;
  grid-template: minmax(0, 1fr) / minmax(0, 1fr);
  height: 100dvh;
}

/* The canvas is clear, and this is the blueprint under it, lit from one corner by the moon. */
#field {
  width: 100%;
  height: 100%;
  background:
    linear-gradient(90deg, #79aee60f 1px, transparent 1px) center / 100px 100px,
    linear-gradient(90deg, #79aee608 1px, transparent 1px) center / 20px 20px,
    radial-gradient(130% 130% at 68% 12%, #153a6c, #0c2548 50%, #06142b);
}
