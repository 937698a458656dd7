textarea { height: 18rem; field-sizing: fixed; white-space: pre; overflow: auto; tab-size: 10rem; font-size: 0.875rem }
