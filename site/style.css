@import "stet/look";
@import "./styles/page.css";
@import "./styles/drawing.css";
@import "./styles/cutting_table.css";
@import "./styles/sheets.css";
@import "./styles/claim.css";
@import "./styles/print.css";

@palette { color: #8f1d35; gray: warm }
