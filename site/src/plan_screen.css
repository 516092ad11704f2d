.alone { max-width: none; margin-bottom: 1.5rem }
