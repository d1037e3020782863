@import "stet/look";

@palette { color: #9a4a1c }

.scenery {
  position: fixed;
  inset: 0;
  width: 100%;
  height: 100%;
}
