svg { width: 100%; height: 100dvh; display: block }
