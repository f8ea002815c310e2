{"changes":4}
