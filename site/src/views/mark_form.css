.marking { max-height: 12rem; margin: 0; overflow: auto; overflow-wrap: anywhere }
