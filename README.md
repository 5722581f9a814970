# tagalong
Shows collaborators' pointers on a shared canvas, and lets people follow one another's view.
