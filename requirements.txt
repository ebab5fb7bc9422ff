# files: legacy/camera_move.py
