.toolbar { display: flex; flex: none; align-items: center }
