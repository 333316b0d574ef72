"""Translates a Python file for syntax.py. Start with facts.py, which runs the passes, and then read functions.py."""
