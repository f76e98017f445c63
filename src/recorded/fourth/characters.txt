4b72dedd461ffc61
4d1bb55ee69f8369
d7521a2f8adcb66e
3b3829595d71e0f2
4fd8d34e93fda3cd
4fd8d34e93fda3cd
4fd8d34e93fda3cd
4fd8d34e93fda3cd
4fd8d34e93fda3cd
4fd8d34e93fda3cd
4fd8d34e93fda3cd
4fd8d34e93fda3cd
4fd8d34e93fda3cd
4fd8d34e93fda3cd
9294748975721495
4fd8d34e93fda3cd
4fd8d34e93fda3cd
3833770edb3d385d
