p { overflow-wrap: anywhere; }
input { max-width: 8rem; text-align: right; }
