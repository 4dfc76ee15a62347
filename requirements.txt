# files: legacy/pedigree_sheet.py
