.sum { white-space: normal }
