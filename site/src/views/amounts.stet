// Measures as the lists show them. A list may wrap anywhere but between a number and its unit.
import ../rules/units { metres }

pub view InMetres(length: Int) { <span class="amount">{metres(length)}</span> }

pub view InCentimetres(length: Int) { <span class="amount">"{length} cm"</span> }

pub view Dimensions(length: Int, width: Int) { "{length} × " <InCentimetres length={width}/> }
