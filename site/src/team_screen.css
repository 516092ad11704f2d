.owner-sections { gap: 2.5rem }
