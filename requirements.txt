# files: studio/latest_take.py
