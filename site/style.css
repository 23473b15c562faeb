@import "stet/look";

@palette { color: #a8232f; gray: warm }

.table { height: 100dvh; background: #8a5a34 }
.table svg { width: 100%; height: 100% }

.fruit-cherry { --flesh: #c4162f; --juice: #560512 }
.fruit-apple { --flesh: #b9c25a; --juice: #4d4a12 }
.fruit-blueberry { --flesh: #4a4fa8; --juice: #1c1140 }
.fruit-pumpkin { --flesh: #ef7d1a; --juice: #b8440a }
.fruit-rhubarb { --flesh: #ea5a7c; --juice: #8c1638 }
.fruit-blackberry { --flesh: #5d2266; --juice: #1e0722 }
.fruit-peach { --flesh: #ff9a4d; --juice: #b23a1c }
