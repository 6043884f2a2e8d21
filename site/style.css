@import "stet/look";

@palette { color: #14708f }

main {
  position: fixed;
  inset: 0;
  overflow: hidden;
}

#bay {
  display: block;
  width: 100%;
  height: 100%;
}
