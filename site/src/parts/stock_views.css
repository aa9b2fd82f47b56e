.buttons { display: inline-flex; flex: none; gap: 0.25rem }
