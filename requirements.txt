# files: legacy/pager.py
