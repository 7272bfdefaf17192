.row-buttons { display: inline-flex }
.row-buttons button { margin-inline: 0 }
