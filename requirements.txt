# files: legacy/front_desk.py
