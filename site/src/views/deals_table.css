/* On a phone, the table pulls in a button's margins as if it were alone in its cell. */
.deal-actions { display: flex; justify-content: end }
.deal-actions button { margin-inline: 0 }
