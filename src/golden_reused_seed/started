{"changes":12}
