# Dinner Timing Form

A gentle form for the terminal. It asks what's for dinner and when, and works out an order of jobs
that one beginner can manage.

    stet build -o tmp/dinner
    tmp/dinner
