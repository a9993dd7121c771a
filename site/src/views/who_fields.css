.siblings { margin-top: -.4rem }
