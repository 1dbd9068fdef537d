@import "stet/look";
@import "./styles/page.css";
@import "./styles/drawing.css";
@import "./styles/cutting_table.css";

@palette { color: #8f1d35; gray: warm }
