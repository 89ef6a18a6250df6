@import "stet/look";

@palette { color: #ff7a3d }

body { background: #170e3a }
.stage { display: block; width: 100%; height: 100dvh }
