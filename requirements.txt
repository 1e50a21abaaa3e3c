# The old script only needs Python's standard library.
# files: legacy/old_script.py
