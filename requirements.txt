# files: studio/latest_take.py studio/matching
